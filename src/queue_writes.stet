// The only code that writes to the heap and the index. `push`, `pop` and `make_moves` each leave
// the index with exactly one link for each position, under the name that's there.
part of queue

fn Queue.push(edit self, added: Certificate) {
  require @header.size < slots.max_positions
  claim if @is_faithful() { (old self).is_faithful() }
  claim if succeeds { @certificates == old @certificates + [added] }
  claim if succeeds and @is_faithful() and (old self).is_stored() { @is_stored() }

  if not layout.has_room(@header.index.bucket_count, @header.size) { @grow() }
  spec grown = @pager.pages
  slots.put(edit @pager, @header.size, added)
  proof index.still_leads(@header.index, @pager.pages, grown)
  @certificates = proof_only(@certificates + [added])
  spec earlier = @pager.pages
  @header.index.link(edit @pager, added.name, @header.size)
  proof slots.still_hold(@pager.pages, earlier, @certificates)
  @header.size += 1
}

fn Queue.grow(edit self) {
  claim if @is_faithful() { (old self).is_faithful() }
  claim @certificates == old @certificates
  claim if succeeds and @is_faithful() and (old self).is_stored() { @is_stored() }

  for _ in 0..layout.pages_per_group {
    invariant @is_faithful() == (old self).is_faithful()
    invariant if @is_faithful() { (old @pager.pages).is_prefix_of(@pager.pages) }

    @pager.append()
  }

  proof index.still_leads(@header.index, @pager.pages, old @pager.pages)
  @header.index.add_bucket(edit @pager)
  proof slots.still_hold(@pager.pages, old @pager.pages, @certificates)
}

fn Queue.pop(edit self) {
  claim if @is_faithful() { (old self).is_faithful() }
  claim if succeeds and @is_faithful() and (old self).is_stored() {
    @is_stored()
      and @certificates == (old @certificates)[..@header.size]
      and @header.size == old @header.size - 1
  }

  @header.size -= 1
  last = slots.get(edit @pager, @header.size)
  @header.index.unlink(edit @pager, last.name, @header.size)
  proof slots.still_hold(@pager.pages, old @pager.pages, @certificates)
  spec unlinked = @pager.pages
  slots.clear(edit @pager, @header.size)
  proof index.still_leads(@header.index, @pager.pages, unlinked)
  @certificates = proof_only(@certificates.first_items(@header.size))
}

fn Queue.make_moves(edit self, moves: [Move]) {
  claim if @is_faithful() { (old self).is_faithful() }
  claim if succeeds { @certificates == after_moves(old @certificates, moves) }
  claim if succeeds and @is_faithful() and (old self).is_stored() { @is_stored() }

  for done, move in moves {
    invariant @certificates == after_moves(old @certificates, moves[..done])
    invariant if @is_faithful() and (old self).is_stored() { @is_stored() }

    replaced = slots.get(edit @pager, move.position)
    spec before_move = @pager.pages
    slots.put(edit @pager, move.position, move.certificate)
    proof index.still_leads(@header.index, @pager.pages, before_move)
    @certificates = proof_only(after_moves(old @certificates, moves[..done + 1]))
    spec earlier = @pager.pages
    if replaced.name != move.certificate.name {
      @header.index.unlink(edit @pager, replaced.name, move.position)
      @header.index.link(edit @pager, move.certificate.name, move.position)
    }

    proof slots.still_hold(@pager.pages, earlier, @certificates)
  }
}
