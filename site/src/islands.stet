// Sets of islands, with a bit for each. No chart has more islands than there are places.

pub type Islands = u32

pub spec fn has(set: Islands, island: Int) -> Bool {
  opaque

  has_bit32(set, island)
}

pub spec fn is_subset(part: Islands, whole: Islands) -> Bool {
  every island: Size {
    if has(part, island) { has(whole, island) }
  }
}

pub fn empty() -> Islands {
  claim every island: Size { not has(result, island) }

  0
}

pub fn is_empty(set: Islands) -> Bool {
  claim result == every island: Size { not has(set, island) }

  set == 0
}

pub fn includes(set: Islands, island: Size) -> Bool {
  claim result == has(set, island)

  set & (u32(1) << island) != 0
}

pub fn adding(set: Islands, added: Size) -> Islands {
  claim every island: Size { has(result, island) == (island == added or has(set, island)) }

  set | (u32(1) << added)
}

pub fn without(set: Islands, removed: Islands) -> Islands {
  claim every island: Size {
    has(result, island) == (has(set, island) and not has(removed, island))
  }

  set & ~removed
}

pub fn of(list: [Size]) -> Islands {
  claim every island: Size { has(result, island) == list.has(island) }

  var set = empty()
  for island in list { set = adding(set, island) }
  set
}
