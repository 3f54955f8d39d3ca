import random

type UpdateSize = Int where 1 <= it <= 400
type BlockSize = Int where 1 <= it <= 5

fn random_mix(source: Download, edit rng: random.Rng) -> Coded {
  source.mix(rng.below(source.pages.size), rng.next())
}

test "an update decodes from mixtures in any order, and stores one for each block" (
  seed: Int,
  size: UpdateSize,
  block_size: BlockSize,
) {
  var rng = random.new(seed)
  release = Release { version: 1, bytes: rng.bytes(size) }
  source = Download.of(release, block_size)
  var download = Download.empty(source.manifest), stored = 0
  while not download.is_complete() {
    if download.store(random_mix(source, edit rng)) { stored += 1 }
  }

  expect stored == size.ceil_div(block_size)
  expect download.decoded() == release.bytes
}

test "sizes at the edge of a block and of a page" {
  size = each(1, 2, 3, 127, 128, 129, 256, 257)
  release = Release { version: 1, bytes: random.new(size).bytes(size) }
  source = Download.of(release, 2)
  expect source.pages.size == size.ceil_div(128)
  expect source.decoded() == release.bytes
}

test "a mixture of another version is refused, even if the two are the same size" {
  ours = Download.of(Release { version: 2, bytes: copy "ab".bytes }, 1)
  theirs = Download.of(Release { version: each(1, 3), bytes: copy "xy".bytes }, 1)
  var download = Download.empty(ours.manifest)
  expect download.store(ours.mix(0, 0b11))
  expect not download.store(theirs.mix(0, 0b01))
  expect download.decoded() is none
  expect download.store(ours.mix(0, 0b01))
  expect download.decoded() == copy "ab".bytes
}

test "the wanted page skips the pages that were completed early" {
  source = Download.of(Release { version: 1, bytes: List.filled(65, u8(7)) }, 1)
  var download = Download.empty(source.manifest)
  expect download.store(source.mix(1, 1)) and download.wanted == 0
  for block in 0..64 { expect download.store(source.mix(0, u64(1) << block)) }
  expect download.is_complete()
}
