// The update transmitter. It has mains power and a frequency of its own, and it hears nothing.
import random { Rng }
import ./page { ByteCount }
import ./update { Coded, Download, Release }

pub type Transmitter { pub readonly on_air: Download, next_page: Size }

pub fn Transmitter.new(release: Release, block_size: ByteCount) -> Transmitter {
  require release.bytes.size >= 1
  claim result.on_air.manifest.version == release.version and result.on_air.agrees_with(release)
  claim result.on_air.manifest.block_size == min(block_size, release.bytes.size)

  Transmitter { on_air: Download.of(release, block_size), next_page: 0 }
}

// A random mixture of each page in turn. It's never the mixture of no blocks.
pub fn Transmitter.broadcast(edit self, edit rng: Rng) -> Coded {
  claim @on_air == old @on_air and result.manifest == @on_air.manifest
  claim every release: Release {
    if @on_air.agrees_with(release) { result.agrees_with(release) }
  }

  page = @next_page
  @next_page = (page + 1) % @on_air.pages.size
  var pick: u64 = 0
  while pick == 0 { pick = rng.next() & @on_air.pages[page].span.pivots }
  @on_air.mix(page, pick)
}

test "it takes the pages in turn, and every mixture has a block in it" {
  var transmitter = Transmitter.new(Release { version: 1, bytes: List.filled(65, u8(7)) }, 1)
  var rng = random.new(1)
  for sent in 0..40 {
    coded = transmitter.broadcast(edit rng)
    expect coded.page == sent % 2 and coded.mixture.recipe != 0
  }
}
