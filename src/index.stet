// Finds a certificate's position in the heap from its name, by reading one page.
//
// It's a linear hash table: it grows by one bucket at a time, and each new bucket takes its links
// from just one older bucket. A bucket takes most of a page. It has a count and then the links, in
// no order.
import siphash
import ./disk_model { page_at }
import ./layout
import ./page { Damaged }
import ./pager { Pager }

const links_at = 8
const link_size = 16
const max_links = (layout.bucket_size - links_at) / link_size

pub type BucketCount = Size where it >= 1

// The key is random, so that nobody can choose names that crowd into one bucket.
pub data Index { key: [u8; 16], bucket_count: BucketCount }

// Says that the name at this position of the heap has this hash.
data Link { hash: u64, position: u64 }

// Looking this name up in these pages gives this position, perhaps among others.
pub spec fn Index.leads_to(self, pages: [[u8]], name: Str, position: Size) -> Bool {
  @has(pages, @link_for(name, position))
}

// The link is in the bucket that its hash belongs to.
spec fn Index.has(self, pages: [[u8]], link: Link) -> Bool {
  links_of(page_at(pages, 1 + bucket_of(link.hash, @bucket_count) * layout.pages_per_group))
    .has(link)
}

spec fn links_of(bucket: [u8]) -> [Link] {
  opaque

  if bucket.size != page.body_size or bucket.load_le16(0) > max_links { return [] }
  range_list(0, bucket.load_le16(0)).map(at => link_at(bucket, at))
}

// This page has these links, and the other pages are as they were.
spec fn only_changed(pager: Pager, earlier: Pager, number: Size, links: [Link]) -> Bool {
  number < earlier.pages.size
    and pager.pages == earlier.pages.with_item_at(number, page_at(pager.pages, number))
    and links_of(page_at(pager.pages, number)) == links
}

// Returns the positions whose names have the same hash as this one. Only the heap has the names.
pub fn Index.candidates(self, edit pager: Pager, name: Str) -> List<Size> {
  claim pager.only_read_since(old pager)
  claim if succeeds and pager.is_faithful() {
    every position: Size {
      if @leads_to(pager.pages, name, position) { result.has(position) }
    }
  }

  hash = @hash(name)
  links = read_links(edit pager, @page_of(hash))
  links.filter(link => link.hash == hash).map(link => {
    Size.of(link.position) else fail Damaged { problem: "the index has an impossible position" }
  })
}

pub fn Index.link(self, edit pager: Pager, name: Str, position: Size) {
  claim pager.follows(old pager)
  claim if succeeds and pager.is_faithful() {
    layout.same_heap(pager.pages, (old pager).pages)
      and @leads_to(pager.pages, name, position)
      and every link: Link {
        if @has((old pager).pages, link) { @has(pager.pages, link) }
      }
  }

  @insert(edit pager, @link_for(name, position))
}

pub fn Index.unlink(self, edit pager: Pager, name: Str, position: Size) {
  claim pager.follows(old pager)
  claim if succeeds and pager.is_faithful() {
    layout.same_heap(pager.pages, (old pager).pages) and every link: Link {
      if link.position != position and @has((old pager).pages, link) { @has(pager.pages, link) }
    }
  }

  link = @link_for(name, position)
  number = @page_of(link.hash)
  links = read_links(edit pager, number)
  at = links.find(link) else fail Damaged { problem: "the index has lost {name}" }
  set_link(edit pager, number, at, links[links.size - 1], links.size - 1)
  prove if pager.is_faithful() {
    only_changed(
      pager,
      old pager,
      number,
      links.with_item_at(at, links[links.size - 1])[..links.size - 1],
    )
  }
}

// Starts to use the next bucket, whose page has to be there, and blank.
pub fn Index.add_bucket(edit self, edit pager: Pager) {
  claim pager.follows(old pager) and @key == old @key
  claim if succeeds and pager.is_faithful() {
    layout.same_heap(pager.pages, (old pager).pages) and every link: Link {
      if (old self).has((old pager).pages, link) { @has(pager.pages, link) }
    }
  }

  source = layout.bucket_page(next_to_split(@bucket_count))
  links = read_links(edit pager, source)
  pager.write(source, 0, [0; layout.bucket_size])
  @bucket_count += 1
  prove every link: Link {
    if pager.is_faithful() and (old self).has((old pager).pages, link) {
      @has(pager.pages, link) or links.has(link)
    }
  } by {
    splits_lose_nothing(link.hash, old @bucket_count, @bucket_count)
  }

  for done, moved in links {
    invariant every link: Link {
      if pager.is_faithful() and (old self).has((old pager).pages, link) {
        @has(pager.pages, link) or links[done..].has(link)
      }
    }

    @insert(edit pager, moved)
  }
}

// Counts the links, which reads the whole index.
pub fn Index.size(self, edit pager: Pager) -> Int {
  var total = 0
  for bucket in 0..@bucket_count {
    total += pager.read(layout.bucket_page(bucket), contents => link_count(contents))
  }

  total
}

fn Index.hash(self, name: Str) -> u64 { siphash.siphash(@key, name) }

fn Index.link_for(self, name: Str, position: Size) -> Link {
  Link { hash: @hash(name), position: u64(position) }
}

fn Index.page_of(self, hash: u64) -> Size { layout.bucket_page(bucket_of(hash, @bucket_count)) }

// Each round splits every bucket in turn. This is how many there were when this round began.
fn round_size(count: BucketCount) -> Int { 1 << (u64(count).bit_width() - 1) }

fn next_to_split(count: BucketCount) -> Size { count - round_size(count) }

fn bucket_of(hash: u64, count: BucketCount) -> Size {
  round = round_size(count)
  bucket = Int(hash & u64(2 * round - 1))
  if bucket < count { bucket } else { bucket - round }
}

fn link_count(bucket: [u8]) -> Int {
  count = Int(bucket.load_le16(0))
  if count > max_links {
    fail Damaged { problem: "a bucket of the index is overfull" }
  }

  count
}

fn read_links(edit pager: Pager, number: Size) -> List<Link> {
  claim pager.only_read_since(old pager)
  claim if succeeds { result.size <= max_links }
  claim if succeeds and pager.is_faithful() { result == links_of(page_at(pager.pages, number)) }

  pager.read(number, bucket => List.filled_by(link_count(bucket), at => link_at(bucket, at)))
}

fn link_at(bucket: [u8], at: Int) -> Link {
  require bucket.size == page.body_size and 0 <= at < max_links

  start = links_at + at * link_size
  Link { hash: bucket.load_le64(start), position: bucket.load_le64(start + 8) }
}

fn encode(link: Link) -> [u8; link_size] {
  claim result.load_le64(0) == link.hash and result.load_le64(8) == link.position

  var encoded = [u8(0); link_size]
  encoded.store_le64(0, link.hash)
  encoded.store_le64(8, link.position)
  encoded
}

// Stores a link at one place in a bucket, and gives the bucket a new count.
fn set_link(edit pager: Pager, number: Size, at: Size, link: Link, count: Size) {
  require at < max_links and count <= max_links
  claim pager.follows(old pager)
  claim if succeeds and pager.is_faithful() {
    bucket = page_at(pager.pages, number)
    number < pager.pages.size
      and pager.pages == (old pager).pages.with_item_at(number, bucket)
      and layout.expiries_in(bucket) == layout.expiries_in((old pager).pages[number])
      and links_of(bucket).size == count
      and every other in 0..count {
        links_of(bucket)[other]
          == if other == at { link } else { link_at((old pager).pages[number], other) }
      }
  }

  pager.write(number, links_at + at * link_size, encode(link))
  pager.write(number, 0, u16(count).le_bytes())
}

fn Index.insert(self, edit pager: Pager, added: Link) {
  claim pager.follows(old pager)
  claim if succeeds and pager.is_faithful() {
    layout.same_heap(pager.pages, (old pager).pages)
      and @has(pager.pages, added)
      and every link: Link {
        if @has((old pager).pages, link) { @has(pager.pages, link) }
      }
  }

  // There's a bucket for every 60 slots of the heap, so one that's waiting to be split expects at
  // most 120 links. The odds that it gets more than its 225 are under 1 in 10^17.
  number = @page_of(added.hash)
  count = pager.read(number, contents => link_count(contents))
  if count == max_links { panic("random hashes never fill a bucket") }
  set_link(edit pager, number, count, added, count + 1)
  prove if pager.is_faithful() {
    only_changed(pager, old pager, number, links_of((old pager).pages[number]) + [added])
  }
}

// Changes to the heap or the header, and new pages, leave the index as it was.
pub proof fn still_leads(index: Index, pages: [[u8]], earlier: [[u8]]) {
  claim every link: Link {
    if layout.same_index(pages, earlier) and index.has(earlier, link) { index.has(pages, link) }
  }
}

// Every name has a bucket, and a new bucket takes names only from the one that's split.
pub proof fn splits_lose_nothing(hash: u64, count: BucketCount, grown: BucketCount) {
  require grown == count + 1
  claim bucket_of(hash, count) < count
  claim bucket_of(hash, grown) == bucket_of(hash, count)
    or (bucket_of(hash, count) == next_to_split(count) and bucket_of(hash, grown) == count)

  spec round = round_size(count)
  prove round_size(grown) == if grown == 2 * round { 2 * round } else { round }
}
