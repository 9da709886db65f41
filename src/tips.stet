// Drivers' private tips.
import server/http { SignedIn }
import server/saved_state { Tx }
import server/store
import ./access { Dispatcher }
import ./advice { Advice, Topic }
import ./note_says { NoteSays }
import ./paging { Page, Wanted }
import ./paths { Level, Path }
import ./room
import ./walks
import ./weighing { Report }

pub const max_tips_per_driver = 20_000

// `dismissed_for` is the level at which a dispatcher has turned the tip down. It no longer counts
// there or further out, but does at any narrower level.
pub data Tip { advice: Advice, reported_at: Moment, dismissed_for: Level? = none }

pub fn Tip.counts_at(self, level: Level) -> Bool {
  claim result == not (@dismissed_for is some(dismissed) and Int(dismissed) >= Int(level))

  weighing.still_counts(@dismissed_for, level)
}

fn Tip.expiry(self) -> Moment { @reported_at + weighing.tip_lifetime }

// A place, the name of a topic, and a driver. So a driver's new tip replaces their old one.
pub type TipKey = (Path, Text, Text)

data TipIndexes { driver: store.Index<Text>, expiry: store.Due }

TipIndexes is store.Indexes<TipKey, Tip> {
  fn add_keys(edit self, key: TipKey, tip: Tip) {
    @driver.add(key.2)
    @expiry.add(tip.expiry())
  }
}

pub type Tips { rows: store.Table<TipKey, Tip, store.InMemory, TipIndexes> = store.Table() }
pub Tips is store.Tables

pub fn Tips.new() -> Tips { Tips {} }

// Saves a tip from whoever the change is for.
pub fn Tips.submit(edit self, tx: Tx, place: Path, advice: Advice, dismissed_for: Level? = none) {
  claim @rows.row((place, advice.topic().name, tx.user_id))
    == some(Tip { advice, reported_at: tx.now, dismissed_for })
  claim @rows.differs_only_at(old @rows, (place, advice.topic().name, tx.user_id))

  tip = Tip { advice, reported_at: tx.now, dismissed_for }
  @rows.put((place, advice.topic().name, tx.user_id), tip)
}

// Returns false if whoever the change is for has no such tip.
pub fn Tips.retract(edit self, tx: Tx, place: Path, topic: Topic) -> Bool {
  // The answer says nothing about anyone else's tips.
  claim result == ((old @rows).row((place, topic.name, tx.user_id)) is not none)
  claim @rows.row((place, topic.name, tx.user_id)) is none

  key = (place, topic.name, tx.user_id)
  if not @rows.has(key) { return false }
  @rows.remove(key)
  true
}

pub fn Tips.count_from(self, driver: Str) -> Int { @rows.count_by(it => it.driver, driver) }

pub fn Tips.expiries(self) -> store.Times<TipKey> { @rows.times(it => it.expiry) }

pub fn Tips.remove_if_expired(edit self, key: TipKey, now: Moment) {
  if @rows.get(key) is some(tip) and tip.expiry() <= now { @rows.remove(key) }
}

// What drivers see of their own tips.
pub data OwnTip {
  place: Path,
  topic: Topic,
  advice: Advice?,
  reported_at: Moment,
  note_says: NoteSays?,
}

fn Tip.as_own(self, place: Path, note_says: NoteSays?) -> OwnTip {
  // Entry instructions are only for today's stops, even if the driver wrote them.
  claim result.advice is not some(:entry(_))

  advice = if @advice.is_private() { none } else { some(@advice) }
  OwnTip { place, topic: @advice.topic(), advice, reported_at: @reported_at, note_says }
}

// Otherwise a driver could find a temporary code by seeing which guess is taken for an echo.
pub proof fn dismissals_are_hidden(tip: Tip, place: Path, says: NoteSays?, level: Level?) {
  claim Tip { ..tip, dismissed_for: level }.as_own(place, says) == tip.as_own(place, says)
}

pub fn Tips.own(
  self,
  caller: SignedIn<Text>,
  wanted: Wanted,
  note_says: fn(Advice, Path) -> NoteSays?,
) -> Page<OwnTip> {
  claim every tip in result.items { tip.advice is not some(:entry(_)) }

  // Each item is made from one of the caller's own tips and what the note says of it, and from
  // nothing else.
  claim every tip in result.items {
    any key: TipKey {
      key.2 == caller.id
        and @rows.row(key) is some(stored)
        and tip == stored.as_own(key.0, note_says(stored.advice, key.0))
    }
  }

  // `note_says` is called outside `page`, so that the prover knows that it returned.
  rows = @rows.all_with_key(it => it.driver, caller.id)
  page = rows.page<(TipKey, Tip)>(wanted.from, wanted.limit, (key, tip) => (key, tip))
  items = page.items.map(((key, tip)) => tip.as_own(key.0, note_says(tip.advice, key.0)))
  Page { items, next: page.next }
}

// The tips about a place itself, each with its driver.
pub fn Tips.at(self, _by: Dispatcher, place: Path, wanted: Wanted) -> Page<(Text, Tip)> {
  rows = @rows.all().under(place)
  paging.reply(rows.page<(Text, Tip)>(wanted.from, wanted.limit, (key, tip) => (key.2, tip)))
}

fn Tip.report(self, driver: Str, place: Path, now: Moment) -> Report? {
  claim (result is not none) == (now - @reported_at < 24h * 90 and @counts_at(place.level()))

  if not @counts_at(place.level()) { return none }
  weight = try weighing.weight_at(now - @reported_at)
  Report {
    driver,
    place,
    advice: @advice,
    reported_at: @reported_at,
    weight,
    dismissed_for: @dismissed_for,
  }
}

// Whether the tip under this key should count at the site: it's about that building or street, is
// under 90 days old, and hasn't been dismissed at its own place.
pub spec fn Tips.is_live(self, key: TipKey, site: Path, now: Moment) -> Bool {
  @rows.row(key) is some(tip)
    and key.0.street == site.street
    and key.0.building == site.building
    and now - tip.reported_at < 24h * 90
    and tip.counts_at(key.0.level())
}

// Whether the report says just what the tip under this key does, with the weight for its age.
pub spec fn Tips.is_reported_as(self, key: TipKey, report: Report, now: Moment) -> Bool {
  @rows.row(key) is some(tip)
    and report.place == key.0
    and report.driver == key.2
    and report.advice == tip.advice
    and report.reported_at == tip.reported_at
    and report.dismissed_for == tip.dismissed_for
    and weighing.weight_at(now - tip.reported_at) == some(report.weight)
}

// Whether the driver has a stored tip with this advice, at or inside the place and in the same
// building, that's under 90 days old and hasn't been dismissed for that place.
pub spec fn Tips.backs(self, driver: Str, advice: Advice, place: Path, now: Moment) -> Bool {
  any key: TipKey {
    @rows.row(key) is some(tip)
      and key.2 == driver
      and tip.advice == advice
      and place.covers(key.0)
      and key.0.building == place.building
      and now - tip.reported_at < 24h * 90
      and tip.counts_at(place.level())
  }
}

// The proofs' assumption about the store (src/walks.stet), for a walk through tips from this place.
pub spec fn walk_starts_right(place: Path) -> Bool {
  start: store.Prefix<TipKey> = place
  walks.starts_right(start, key => key.0 < place)
}

// The recent tips about anywhere in a building, or about a street itself. Is none if there's no
// room to review them.
pub fn Tips.reports(self, _by: Dispatcher, site: Path, now: Moment) -> List<Report>? {
  require site.entrance == "" and site.apartment == ""

  // Every report is a live tip.
  claim if result is some(found) {
    every report in found {
      any key: TipKey {
        @is_live(key, site, now) and @is_reported_as(key, report, now)
      }
    }
  }

  // No live tip is missed, so none that disagrees is left out of a majority.
  claim if walk_starts_right(site) and result is some(found) {
    every key: TipKey {
      if @is_live(key, site, now) {
        any report in found { @is_reported_as(key, report, now) }
      }
    }
  }

  var reports = List<Report>(), load = 0
  for row in @rows.all().from(site) {
    // These are the two claims above, for the rows that have been walked so far.
    invariant every report in reports {
      any key: TipKey {
        @is_live(key, site, now) and @is_reported_as(key, report, now)
      }
    }

    invariant if walk_starts_right(site) {
      every key: TipKey {
        if @is_live(key, site, now) and not _rest.rows_left().has(key) {
          any report in reports { @is_reported_as(key, report, now) }
        }
      }
    }

    (place, _, driver) = row.key()
    proof paths.sites_are_unbroken(site, place)  // This is why it can stop at another site.
    if place.site() != site { break }
    report = row.value().report(driver, place, now) else continue
    load += room.load_of(place, report.advice)
    if load > room.max_load { return none }
    reports.push(report)
  }

  reports
}

spec fn Tips.says_the_same_as(self, before: Tips) -> Bool {
  every key: TipKey {
    @rows.row(key)?.advice == before.rows.row(key)?.advice
      and @rows.row(key)?.reported_at == before.rows.row(key)?.reported_at
  }
}

// Whether the tip under this key counts at that level.
pub spec fn Tips.counts(self, key: TipKey, level: Level) -> Bool {
  @rows.row(key) is some(tip) and tip.counts_at(level)
}

pub spec fn Tips.advice_in(self, key: TipKey) -> Advice? { @rows.row(key)?.advice }

// Whether there's a tip under this key that's at or inside the place, and that `is_meant` picks.
spec fn Tips.is_picked(self, key: TipKey, place: Path, is_meant: fn(Advice) -> Bool) -> Bool {
  @rows.row(key) is some(tip) and place.covers(key.0) and is_meant(tip.advice)
}

// Stops the tips that `is_meant` picks from counting for a place. Those that are about a door
// inside it still count for that door.
pub fn Tips.dismiss(edit self, by: Dispatcher, place: Path, is_meant: fn(Advice) -> Bool) {
  claim @says_the_same_as(old self)

  // Those tips stop counting there and further out, and nothing else changes.
  claim if walk_starts_right(place) {
    every key: TipKey {
      every level: Level {
        is_dismissed = (old self).is_picked(key, place, is_meant)
          and key.0.building == place.building
          and Int(level) <= Int(place.level())
        @counts(key, level) == ((old self).counts(key, level) and not is_dismissed)
      }
    }
  }

  // A street takes no account of its buildings' tips.
  @dismiss_by_door(by, place, is_meant, door => {
    if door.site() == place.site() { some(place.level()) } else { none }
  })
}

// Stops the tips that `is_meant` picks, at or inside a place, from counting at the level that
// `level_for` gives for their door, and further out. A door for which it gives none keeps its tips.
pub fn Tips.dismiss_by_door(
  edit self,
  _by: Dispatcher,
  place: Path,
  is_meant: fn(Advice) -> Bool,
  level_for: fn(Path) -> Level?,
) {
  claim @says_the_same_as(old self)

  // Those tips stop counting that far in, and nothing else changes.
  claim if walk_starts_right(place) {
    every key: TipKey {
      every level: Level {
        is_dismissed = (old self).is_picked(key, place, is_meant)
          and level_for(key.0) is some(narrowest)
          and Int(level) <= Int(narrowest)
        @counts(key, level) == ((old self).counts(key, level) and not is_dismissed)
      }
    }
  }

  keys = @keys_within(place, is_meant)
  for done, key in keys {
    invariant every other: TipKey {
      every level: Level {
        is_dismissed = keys[..done].has(other)
          and level_for(other.0) is some(narrowest)
          and Int(level) <= Int(narrowest)
        @counts(other, level) == ((old self).counts(other, level) and not is_dismissed)
      }
    }

    if level_for(key.0) is some(level) { @dismiss_one(key, level) }
  }
}

fn Tips.keys_within(self, place: Path, is_meant: fn(Advice) -> Bool) -> List<TipKey> {
  claim every key in result { @is_picked(key, place, is_meant) }
  claim if walk_starts_right(place) {
    every key: TipKey {
      if @is_picked(key, place, is_meant) { result.has(key) }
    }
  }

  proof paths.insides_are_unbroken(place, place)
  var keys = List<TipKey>()
  for row in @rows.all().from(place) {
    invariant every key in keys { @is_picked(key, place, is_meant) }
    invariant if walk_starts_right(place) {
      every key: TipKey {
        if @is_picked(key, place, is_meant) and not _rest.rows_left().has(key) { keys.has(key) }
      }
    }

    key = row.key()
    proof paths.insides_are_unbroken(place, key.0)
    if not place.covers(key.0) { break }
    if is_meant(row.value().advice) { keys.push(key) }
  }

  keys
}

fn Tips.dismiss_one(edit self, key: TipKey, level: Level) {
  if @rows.get(key) is some(tip) and tip.counts_at(level) {
    @rows.put(key, Tip { ..tip, dismissed_for: level })
  }
}

pub fn Tips.is_allowed_change(self, before: Tips, tx: Tx) -> Bool {
  @rows.all_changes(before.rows, (key, was, now) => {
    key.2 == tx.user_id or match (was, now) {
      (some(tip), none) => tip.expiry() <= tx.now
      (some(tip), some(edited)) => {
        access.is_dispatcher(tx.role)
          and edited.advice == tip.advice
          and edited.reported_at == tip.reported_at
      }
      else => false
    }
  })
}
