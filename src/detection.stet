// Who saw the herds in each band of distance from the road.
import ./herds { Herd }

// From `from` metres up to, but not including, `to`. The last band has no end.
pub data Band { from: Int, to: Int? }

// The distances at which one band ends and the next begins.
pub type Edges { pub readonly metres: List<Int> = [100, 200, 400] }
  claim every edge in @metres { edge > 0 }
  claim every at in 1..@metres.size { @metres[at - 1] < @metres[at] }

pub Edges is Shown, FromText {
  misfit = "must be rising whole metres above 0, such as 100,200,400"

  fn text(self) -> Text { @metres.map(edge => "{edge}").join(",") }

  fn read(text: Str) -> Edges? {
    var metres = List<Int>()
    for word in text.split(',') {
      edge = try word.trim().to_int()
      if edge <= (metres.last() else 0) { return none }
      metres.push(edge)
    }

    Edges { metres }
  }
}

pub fn Edges.standard() -> Edges { Edges {} }

// True if the bands start at the road, each ends where the next begins, and the last has no end.
pub spec fn are_end_to_end(bands: [Band]) -> Bool {
  bands.size > 0
    and bands[0].from == 0
    and bands[bands.size - 1].to is none
    and every at in 1..bands.size {
      bands[at - 1].to == bands[at].from and bands[at - 1].from < bands[at].from
    }
}

pub fn Edges.bands(self) -> List<Band> {
  claim are_end_to_end(result)

  List.filled_by(@metres.size + 1, at => Band {
    from: if at == 0 { 0 } else { @metres[at - 1] },
    to: @metres.get(at),
  })
}

pub fn Band.holds(self, herd: Herd) -> Bool {
  herd.off_road() >= @from and not (@to is some(end) and herd.off_road() >= end)
}

pub fn Band.text(self) -> Text {
  if @to is some(end) { "{@from}-{end} m" } else { "{@from}+ m" }
}

// Counts of herds, and the animals in those that only one ranger saw.
pub data Overlap { both: Size, only_first: Size, only_second: Size, lone_animals: Int }

// `holds` without overflow, for claims.
pub spec fn Band.spans(self, herd: Herd) -> Bool { @covers(mean_off_road(herd)) }

pub spec fn Band.covers(self, metres: Int) -> Bool {
  @from <= metres and (@to is none or (@to is some(end) and metres < end))
}

pub spec fn mean_off_road(herd: Herd) -> Int {
  total =
    herd.first.sum(sighting => sighting.off_road) + herd.second.sum(sighting => sighting.off_road)
  total / (herd.first.size + herd.second.size)
}

pub proof fn each_herd_is_in_one_band(bands: [Band], herd: Herd) {
  require are_end_to_end(bands)
  claim bands.count(band => band.spans(herd)) == 1

  spec metres = mean_off_road(herd)
  earlier_bands_cover(bands, metres, bands.size - 1)
}

// The bands before this one cover each distance up to its start, once.
proof fn earlier_bands_cover(bands: [Band], metres: Int, at: Int) {
  require are_end_to_end(bands), metres >= 0, 0 <= at < bands.size
  claim bands[..at].count(band => band.covers(metres))
    == if metres < bands[at].from { 1 } else { 0 }

  if at > 0 { earlier_bands_cover(bands, metres, at - 1) }
}

pub spec fn Overlap.describes(self, band: Band, herds: [Herd]) -> Bool {
  @both == herds.count(herd => band.spans(herd) and herd.first.size > 0 and herd.second.size > 0)
    and @only_first == herds.count(herd => band.spans(herd) and herd.second.size == 0)
    and @only_second == herds.count(herd => band.spans(herd) and herd.first.size == 0)
    and @lone_animals == herds.sum(herd => if band.spans(herd) and not herd.is_seen_by_both() {
      herd.exact_animals()
    } else {
      0
    })
}

pub fn overlap_in(band: Band, herds: [Herd]) -> Overlap {
  claim result.describes(band, herds)

  Overlap {
    both: herds.count(herd => band.holds(herd) and herd.is_seen_by_both()),
    only_first: herds.count(herd => band.holds(herd) and herd.second.is_empty()),
    only_second: herds.count(herd => band.holds(herd) and herd.first.is_empty()),
    lone_animals: herds.sum(herd => if band.holds(herd) and not herd.is_seen_by_both() {
      herd.animals()
    } else {
      0
    }),
  }
}

// A ranger's detection rate is the share that they saw of the herds that the other ranger saw.
// Their share of all the seen herds would flatter them, since it leaves out those that both missed.
pub data Rate { seen: Int, out_of: Int }

pub fn Overlap.first_rate(self) -> Rate { Rate { seen: @both, out_of: @both + @only_second } }

pub fn Overlap.second_rate(self) -> Rate { Rate { seen: @both, out_of: @both + @only_first } }

pub fn Rate.text(self) -> Text {
  if @out_of == 0 { return "-" }
  "{(200 * @seen + @out_of) / (2 * @out_of)}% ({@seen}/{@out_of})"
}
