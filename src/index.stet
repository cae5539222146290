// Finds a certificate's position in the heap from its name, by reading one page.
//
// It's a linear hash table: it grows by one bucket at a time, and each new bucket takes its links
// from just one older bucket. A bucket is a page, with a count and then the links, in no order.
import siphash
import ./layout
import ./page { Damaged }
import ./pager { Pager }

const links_at = 8
const link_size = 16
const max_links = (page.body_size - links_at) / link_size

pub type BucketCount = Size where it >= 1

// The key is random, so that nobody can choose names that crowd into one bucket.
pub data Index { key: [u8; 16], bucket_count: BucketCount }

// Says that the name at this position of the heap has this hash.
data Link { hash: u64, position: u64 }

// Returns the positions whose names have the same hash as this one. Only the heap has the names.
pub fn Index.candidates(self, edit pager: Pager, name: Str) -> List<Size> {
  claim pager.only_read_since(old pager)

  hash = @hash(name)
  links = pager.read(@page_of(hash), contents => links_in(contents))
  links.filter(link => link.hash == hash).map(link => {
    Size.of(link.position) else fail Damaged { problem: "the index has an impossible position" }
  })
}

pub fn Index.link(self, edit pager: Pager, name: Str, position: Size) {
  claim pager.follows(old pager)
  claim if succeeds and pager.is_faithful() {
    layout.same_heap_pages(pager.pages, (old pager).pages)
  }

  hash = @hash(name)
  push(edit pager, @page_of(hash), Link { hash, position: u64(position) })
}

pub fn Index.unlink(self, edit pager: Pager, name: Str, position: Size) {
  claim pager.follows(old pager)
  claim if succeeds and pager.is_faithful() {
    layout.same_heap_pages(pager.pages, (old pager).pages)
  }

  link = Link { hash: @hash(name), position: u64(position) }
  number = @page_of(link.hash)
  links = pager.read(number, contents => links_in(contents))
  at = links.find(link) else fail Damaged { problem: "the index has lost {name}" }
  set_link(edit pager, number, at, links[links.size - 1])
  set_count(edit pager, number, links.size - 1)
}

// Starts to use the next bucket, whose page has to be there, and blank.
pub fn Index.add_bucket(edit self, edit pager: Pager) {
  claim pager.follows(old pager)
  claim if succeeds and pager.is_faithful() {
    layout.same_heap_pages(pager.pages, (old pager).pages)
  }

  source = layout.bucket_page(next_to_split(@bucket_count))
  links = pager.read(source, contents => links_in(contents))
  pager.write(source, 0, [0; page.body_size])
  @bucket_count += 1
  for link in links {
    invariant pager.follows(old pager)
    invariant if pager.is_faithful() { layout.same_heap_pages(pager.pages, (old pager).pages) }

    push(edit pager, @page_of(link.hash), link)
  }
}

// Counts the links, which reads the whole index.
pub fn Index.size(self, edit pager: Pager) -> Int {
  var total = 0
  for bucket in 0..@bucket_count {
    total += pager.read(layout.bucket_page(bucket), contents => link_count(contents))
  }

  total
}

fn Index.hash(self, name: Str) -> u64 { siphash.siphash(@key, name) }

fn Index.page_of(self, hash: u64) -> Size { layout.bucket_page(bucket_of(hash, @bucket_count)) }

// Each round splits every bucket in turn. This is how many there were when this round began.
fn round_size(count: BucketCount) -> Int { 1 << (u64(count).bit_width() - 1) }

fn next_to_split(count: BucketCount) -> Size { count - round_size(count) }

fn bucket_of(hash: u64, count: BucketCount) -> Size {
  round = round_size(count)
  bucket = Int(hash & u64(2 * round - 1))
  if bucket < count { bucket } else { bucket - round }
}

fn link_count(bucket: [u8]) -> Int {
  count = Int(bucket.load_le16(0))
  if count > max_links {
    fail Damaged { problem: "a bucket of the index is overfull" }
  }

  count
}

fn links_in(bucket: [u8]) -> List<Link> {
  List.filled_by(link_count(bucket), at => link_at(bucket, at))
}

fn link_at(bucket: [u8], at: Int) -> Link {
  start = links_at + at * link_size
  Link { hash: bucket.load_le64(start), position: bucket.load_le64(start + 8) }
}

fn set_link(edit pager: Pager, number: Size, at: Size, link: Link) {
  var encoded = [u8(0); link_size]
  encoded.store_le64(0, link.hash)
  encoded.store_le64(8, link.position)
  pager.write(number, links_at + at * link_size, encoded)
}

fn set_count(edit pager: Pager, number: Size, count: Size) {
  pager.write(number, 0, u16(count).le_bytes())
}

fn push(edit pager: Pager, number: Size, link: Link) {
  // There's a bucket for every 60 slots of the heap, so one that's waiting to be split expects at
  // most 120 links. The odds that it gets more than its 255 are under 1 in 10^24.
  count = pager.read(number, contents => link_count(contents))
  if count == max_links { panic("random hashes never fill a bucket") }
  set_link(edit pager, number, count, link)
  set_count(edit pager, number, count + 1)
}

// Every name has a bucket, and a new bucket takes names only from the one that's split.
pub proof fn splits_lose_nothing(hash: u64, count: BucketCount, grown: BucketCount) {
  require grown == count + 1
  claim bucket_of(hash, count) < count
  claim bucket_of(hash, grown) == bucket_of(hash, count)
    or (bucket_of(hash, count) == next_to_split(count) and bucket_of(hash, grown) == count)

  spec round = round_size(count)
  prove round_size(grown) == if grown == 2 * round { 2 * round } else { round }
}
