// What the proofs assume of the disk. None of this is built, and nothing checks that a real disk
// behaves so.
//
// A DiskModel stands for all that a later run could find, if this one were killed now or the power
// failed. It has the pages' bodies, and leaves their checksums out.
import ./page { Page, body_size }
import ./redo { Record }

pub spec data DiskModel {
  logs: List<Record?>,         // each log that might be found, where none means no log
  pages: List<List<u8>>,       // the page file, with garbage wherever it's uncertain
  after_sync: List<List<u8>>,  // what a sync would make of that
}

// A function that takes a DiskModel is proved for every one, including the one that's really there.
// The value can't affect what it does, so its callers just pass this.
pub fn placeholder() -> ProofOnly<DiskModel> {
  proof_only(DiskModel { logs: [none], pages: [], after_sync: [] })
}

// Stands for a page that may be old, new, torn or missing.
pub spec fn garbage() -> [u8] { [] }

pub spec fn body_of(contents: Page) -> [u8] { contents[..body_size] }

pub spec fn page_at(pages: [[u8]], number: Int) -> [u8] {
  if 0 <= number < pages.size { pages[number] } else { garbage() }
}

pub spec fn has_no_garbage(pages: [[u8]]) -> Bool {
  every body in pages { body.size == body_size }
}

// The pages that a run should see, if it finds this page file and this log.
pub spec fn recovered(pages: [[u8]], log: Record?) -> [[u8]] {
  record = log else return pages
  range_list(0, redo.pages_after(record)).map(number => {
    if record.pages.get(number) is some(contents) {
      body_of(contents)
    } else if number < record.old_page_count {
      page_at(pages, number)
    } else {
      garbage()
    }
  })
}

// These pages are one of the outcomes that a crash could have.
pub spec fn DiskModel.may_hold(self, pages: [[u8]]) -> Bool {
  any log in @logs { recovered(@pages, log) == pages }
}

// These pages are the only one.
pub spec fn DiskModel.must_hold(self, pages: [[u8]]) -> Bool {
  @logs.size > 0 and every log in @logs { recovered(@pages, log) == pages }
}

// A crash has no outcome that it couldn't have had earlier.
pub spec fn DiskModel.adds_no_outcome(self, earlier: DiskModel) -> Bool {
  every log in @logs { earlier.may_hold(recovered(@pages, log)) }
}

// A log is replaced or removed whole. Until that's durable, either version might be found.
pub spec fn DiskModel.replacing_log(self, log: Record?) -> DiskModel {
  DiskModel { ..self, logs: @logs + [log] }
}

pub spec fn DiskModel.log_saved(self, record: Record) -> DiskModel {
  DiskModel { ..self, logs: [some(record)] }
}

// Pages that are cut off might still be found until the next sync.
pub spec fn DiskModel.cutting(self, count: Int) -> DiskModel {
  pages = range_list(0, max(@pages.size, count))
    .map(number => if number < count { page_at(@pages, number) } else { garbage() })
  DiskModel { ..self, pages, after_sync: pages }
}

pub spec fn DiskModel.cut(self, count: Size) -> DiskModel {
  during = @cutting(count)
  DiskModel { ..during, after_sync: during.pages[..count] }
}

// A write can tear its own page, but no other. It's uncertain until the next sync.
pub spec fn DiskModel.written(self, number: Int, body: [u8]) -> DiskModel {
  DiskModel {
    ..self,
    pages: with_page(@pages, number, garbage()),
    after_sync: with_page(@after_sync, number, body),
  }
}

// A sync that fails may lose the writes before it for good.
pub spec fn DiskModel.syncing(self) -> DiskModel { DiskModel { ..self, after_sync: @pages } }

pub spec fn DiskModel.synced(self) -> DiskModel { DiskModel { ..self, pages: @after_sync } }

spec fn with_page(pages: [[u8]], number: Int, body: [u8]) -> [[u8]] {
  range_list(0, max(pages.size, number + 1))
    .map(other => if other == number { body } else { page_at(pages, other) })
}
