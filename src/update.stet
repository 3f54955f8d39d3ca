// One version of an update, as a car collects it: cut into pages, and kept apart from other
// versions.
import ./page { ByteCount, Mixture, Page, is_mix }
import ./span { Pick, Span, combined, width }

// A higher version is newer.
pub type Version = Size

// An update as its maker published it. Only the transmitter is given one.
pub data Release { version: Version, bytes: List<u8> }

// Every packet says which update it's about, so any packet is enough to start collecting it.
pub data Manifest { version: Version, size: ByteCount, block_size: ByteCount }

// A mixture as it's sent, labeled with where its blocks came from.
pub data Coded { manifest: Manifest, page: Size, mixture: Mixture }

pub type Download {
  pub readonly manifest: Manifest,
  pub readonly pages: List<Page>,
  pub readonly wanted: Size,
}
  claim @pages.size == @manifest.page_count() and @wanted <= @pages.size
  claim every held in @pages { held.block_size == @manifest.block_size }

  // `wanted` is the first page that isn't complete, or the number of pages.
  claim every number in 0..@wanted { @pages[number].is_complete() }
  claim if @wanted < @pages.size { not @pages[@wanted].is_complete() }

pub fn Manifest.page_size(self) -> Int { @block_size * width }
pub fn Manifest.page_count(self) -> Int { @size.ceil_div(@page_size()) }

// The bytes of page `number`.
pub spec fn page_of(bytes: [u8], manifest: Manifest, number: Int) -> [u8] {
  start = number * manifest.page_size()
  if not (0 <= start <= bytes.size) { return [] }
  bytes[start..min(start + manifest.page_size(), bytes.size)]
}

// Each `agrees_with` says that whatever bears the release's version was made from the release's
// bytes. It takes nothing for granted about what bears another version.
pub spec fn Manifest.agrees_with(self, release: Release) -> Bool {
  if @version == release.version { @size == release.bytes.size }
}

pub spec fn Coded.agrees_with(self, release: Release) -> Bool {
  if @manifest.version == release.version {
    @manifest.agrees_with(release)
      and is_mix(page_of(release.bytes, @manifest, @page), @mixture.recipe, @mixture.payload)
  }
}

pub spec fn Download.agrees_with(self, release: Release) -> Bool {
  if @manifest.version == release.version { @is_from(release.bytes) }
}

// Everything that's held was mixed from `original`.
pub spec fn Download.is_from(self, original: [u8]) -> Bool {
  @manifest.size == original.size
    and every number, held in @pages { held.is_from(page_of(original, @manifest, number)) }
}

// It has at least one block of that update in it.
pub spec fn Coded.is_part_of(self, manifest: Manifest) -> Bool {
  @manifest == manifest and @page < manifest.page_count() and @mixture.recipe != 0
}

pub fn Download.empty(manifest: Manifest) -> Download {
  claim result.manifest == manifest and not result.is_complete()
  claim every held in result.pages { held.span.pivots == 0 }
  claim every coded: Coded { result.is_missing(coded) == coded.is_part_of(manifest) } by {
    if coded.page < result.pages.size {
      span.empty_builds_nothing(result.pages[coded.page].span, coded.mixture.recipe)
    }
  }

  claim every release: Release {
    if manifest.agrees_with(release) { result.agrees_with(release) }
  }

  var pages = List<Page>()
  for number in 0..manifest.page_count() {
    size = min(manifest.page_size(), manifest.size - number * manifest.page_size())
    pages.push(Page.empty(size, manifest.block_size))
  }

  Download { manifest, pages, wanted: 0 }
}

// The whole update, as the transmitter has it. An update that's smaller than a block isn't padded.
pub fn Download.of(release: Release, max_block_size: ByteCount) -> Download {
  require release.bytes.size >= 1
  claim result.manifest.version == release.version and result.agrees_with(release)
  claim result.is_complete()
    and result.manifest.block_size == min(max_block_size, release.bytes.size)

  size = release.bytes.size
  manifest = Manifest { version: release.version, size, block_size: min(max_block_size, size) }
  var pages = List<Page>()
  for number in 0..manifest.page_count() {
    start = number * manifest.page_size()
    bytes = release.bytes[start..min(start + manifest.page_size(), size)]
    pages.push(Page.of(bytes, manifest.block_size))
  }

  Download { manifest, pages, wanted: pages.size }
}

pub fn Download.is_complete(self) -> Bool { @wanted == @pages.size }

// What's held of the wanted page.
pub fn Download.progress(self) -> Span { @pages.get(@wanted)?.span else Span.new() }

// Recombines the picked mixtures of one page.
pub fn Download.mix(self, number: Size, pick: Pick) -> Coded {
  require number < @pages.size
  claim result.manifest == @manifest and result.page == number
  claim result.mixture.recipe == combined(@pages[number].span.rows, pick, width)
  claim every release: Release {
    if @agrees_with(release) { result.agrees_with(release) }
  }

  Coded { manifest: @manifest, page: number, mixture: @pages[number].mix(pick) }
}

// The mixture is of this update, and can't be built from those that are held.
pub spec fn Download.is_missing(self, coded: Coded) -> Bool {
  coded.manifest == @manifest
    and coded.page < @pages.size
    and not @pages[coded.page].span.can_build(coded.mixture.recipe)
}

// The mixture is of this update, and can be built from those that are held.
pub spec fn Download.can_build(self, coded: Coded) -> Bool {
  coded.manifest == @manifest
    and coded.page < @pages.size
    and @pages[coded.page].span.can_build(coded.mixture.recipe)
}

// Keeps a mixture if it adds to this update, and returns whether it did.
pub fn Download.store(edit self, coded: Coded) -> Bool {
  claim result == (old self).is_missing(coded)
  claim @manifest == old @manifest
  claim result or self == old self
  claim if (old self).is_complete() { not result }

  // The mixture is gained, and nothing is lost.
  claim if result { @can_build(coded) }
  claim every other: Coded {
    if (old self).can_build(other) { @can_build(other) }
  }

  claim every release: Release {
    if (old self).agrees_with(release) and coded.agrees_with(release) { @agrees_with(release) }
  }

  if coded.manifest != @manifest { return false }
  if not @pages[coded.page].store(coded.mixture) { return false }
  while @wanted < @pages.size and @pages[@wanted].is_complete() { @wanted += 1 }
  true
}

pub fn Download.decoded(self) -> List<u8>? {
  claim (result is not none) == @pages.all(held => held.is_complete())
  claim (result is not none) == @is_complete()
  claim every original: List<u8> {
    if @is_from(original) and result is some(bytes) { bytes == original }
  }

  var bytes = List<u8>()
  for number, held in @pages {
    invariant every original: List<u8> {
      if @is_from(original) {
        bytes == original[..min(number * @manifest.page_size(), original.size)]
      }
    }

    bytes.extend(try held.decoded())
  }

  bytes
}
