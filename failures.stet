// The reasons that a call can be refused. A call that is refused changes nothing.
part of rewind

pub type BadLayout = no_sectors | empty_sectors | no_spare | recent_out_of_range | too_large

BadLayout is Shown {
  fn text(self) -> Text {
    match self {
      :no_sectors => "sectors must be at least 1"
      :empty_sectors => "sector_size must be at least 1"
      :no_spare => "spare must be at least 1"
      :recent_out_of_range => "recent must be from 0 to spare"
      :too_large => "storage can't have more than 2^32 sectors or 2^48 bytes"
    }
  }
}

pub data OutOfRange { first: Int, count: Int, sectors: Int }

OutOfRange is Shown {
  fn text(self) -> Text {
    "a disk of {@sectors} sectors has no run of {@count} that starts at sector {@first}"
  }
}

pub data PartialSector { size: Int, sector_size: Int }

PartialSector is Shown {
  fn text(self) -> Text {
    "{@size} bytes isn't a whole number of {@sector_size}-byte sectors"
  }
}

// Thinning can't make room for a write, because views, bookmarks or recent writes and restores need
// the rest of the storage. `needed` and `available` count sectors. A write of `available` sectors
// may be refused too, since a smaller write leaves more of the earlier ones recent.
pub data Full { needed: Int, available: Int }

Full is Shown {
  fn text(self) -> Text {
    "the write needs {@needed.with_noun("sector", "sectors")} of storage, and there is room for {@available}"
  }
}

// The moment is negative, or still to come.
pub data NoSuchMoment { moment: Int, now: Int }

NoSuchMoment is Shown {
  fn text(self) -> Text { "there is no moment {@moment}, as they run from 0 to {@now}" }
}

// The moment was thinned away or forgotten. `before` and `after` are the nearest ones that remain.
pub data Lost { moment: Int, before: Int, after: Int }

Lost is Shown {
  fn text(self) -> Text {
    "moment {@moment} has been thinned away, and the nearest that remain are {@before} and {@after}"
  }
}

pub data ViewNotOpen { moment: Int }

ViewNotOpen is Shown {
  fn text(self) -> Text { "that view of moment {@moment} isn't open on this disk" }
}

// `moment` is the one that already has the name.
pub data NameTaken { name: Text, moment: Int }

NameTaken is Shown {
  fn text(self) -> Text { "the bookmark \"{@name}\" already names moment {@moment}" }
}

pub data NoSuchBookmark { name: Text }

NoSuchBookmark is Shown {
  fn text(self) -> Text { "there is no bookmark named \"{@name}\"" }
}
