// The primary's list of the versions that have been replaced or deleted. Each is listed under what
// keeps it, so a vacuum only has to look at it again once that has gone.
import sorted { SortedMap }
import ./key_sets { KeyRange, first_key_in }
import ./milestones { Milestone }
import ./rows { Rows }
import ./snapshots { Lifespan, SessionId, Snapshot, View }
import ./space { Space }

// The `ended_count` of a snapshot in which some versions were already old, so that neither it nor a
// later one sees them. A higher count is just as true, and at worst costs a vacuum a needless look.
pub type OldSince = Int

// What a vacuum has to know of a version that has been replaced or deleted.
pub data OldVersion { key: Text, lifespan: Lifespan, value_size: Size, old_since: OldSince }
  where lifespan.deleted_by is not none

pub fn OldVersion.space(self) -> Space { Space { versions: 1, bytes: @key.size + @value_size } }

// What needs an old version.
pub type Keeper =
  | session(ViewGroup)  // A reader or a writer on the primary.
  | standby_reader(ViewGroup)
  | standby_replay(Milestone)  // Its next reader would open before that.

// Views that need just the same versions. Those that have every key do if their snapshots have the
// same `ended_count`. A reader that lacks some keys is a group of its own.
pub type ViewGroup = all_keys(ended_count: Int) | alone(SessionId)

pub fn ViewGroup.of(view: View) -> ViewGroup {
  if view.keys is none { :all_keys(view.snapshot.ended_count()) } else { :alone(view.id) }
}

// Why the next vacuum has to look at a version, which tells it where a keeper is likeliest.
pub type Reason =
  | unchecked  // It has only just become old, or a session may just have gained its key.
  | freed_by_session
  | freed_by_standby

fn Reason.freed_by(keeper: Keeper) -> Reason {
  if keeper is :session(_) { :freed_by_session } else { :freed_by_standby }
}

// The versions that one keeper keeps.
type Kept {
  versions: List<OldVersion> = [],
  by_key: SortedMap<Text, List<OldVersion>> = SortedMap.new(),  // `move_range` puts them here.
  space: Space = Space {},

  // The highest of any version that has been here, which is true of all those that are left.
  all_old_since: OldSince = 0,
}

// Returns false only if the snapshot is too new to see any of these versions.
fn Kept.may_be_seen_by(self, snapshot: Snapshot) -> Bool { snapshot.ended_count() < @all_old_since }

pub type Unkept = Map<Reason, List<OldVersion>>

pub type OldVersions { unkept: Unkept, kept: Map<Keeper, Kept> = Map() }

// Lists those in the rows of a primary that's starting. They're all old in its first snapshot.
pub fn OldVersions.new(rows: Rows, first: Snapshot) -> OldVersions {
  versions = rows.old_versions(old_since: first.ended_count())
  OldVersions { unkept: Map.of_pairs([(Reason.unchecked, versions)]) }
}

pub fn OldVersions.add(edit self, take version: OldVersion) {
  @unkept.get_or_insert(:unchecked, []).push(version)
}

// Removes and returns those that are new, or whose keeper has gone.
pub fn OldVersions.take_unkept(
  edit self,
  open_keepers: Set<Keeper>,
  replayed: Snapshot?,
) -> Unkept {
  var unkept = replace(edit @unkept, Map())
  for keeper in @kept.keys() {
    stands = if keeper is :standby_replay(milestone) {
      replayed is some(snapshot) and not milestone.is_passed_by(snapshot)
    } else {
      open_keepers.has(keeper)
    }

    if not stands and @kept.swap_remove(keeper) is some(freed) {
      edit into = unkept.get_or_insert(Reason.freed_by(keeper), [])
      into.append(freed.versions)
      for (_, versions) in freed.by_key.pairs() { into.extend(versions) }
    }
  }

  unkept
}

pub fn OldVersions.keep(edit self, take version: OldVersion, keeper: Keeper) {
  edit kept = @kept.get_or_insert(keeper, Kept {})
  kept.space.add(version.space())
  kept.all_old_since = max(kept.all_old_since, version.old_since)
  kept.versions.push(version)
}

// A reader has given up these keys, so the next vacuum has to look again at what it kept of them.
pub fn OldVersions.release(edit self, reader: Keeper, range: KeyRange) {
  edit kept = @kept.get(reader) else return
  kept.move_range(range, edit @unkept.get_or_insert(Reason.freed_by(reader), []))
}

// A reader on the primary has taken on these keys, so what's kept of them for the standby may no
// longer be extra space.
pub fn OldVersions.extend(edit self, snapshot: Snapshot, range: KeyRange) {
  // What the standby has just released has to be checked against the sessions again, too.
  released = @unkept.swap_remove(:freed_by_standby) else []
  edit into = @unkept.get_or_insert(:unchecked, [])
  into.append(released)

  for keeper, edit kept in @kept {
    if keeper is not :session(_) and kept.may_be_seen_by(snapshot) {
      kept.move_range(range, edit into)
    }
  }
}

fn Kept.move_range(edit self, range: KeyRange, edit into: List<OldVersion>) {
  for version in take replace(edit @versions, []) {
    @by_key.get_or_insert(version.key, []).push(version)
  }

  while first_key_in(@by_key, range) is some(key) and @by_key.remove(key) is some(versions) {
    for version in versions { @space.subtract(version.space()) }
    into.append(versions)
  }
}

pub fn OldVersions.space_kept_by(self, is_counted: fn(Keeper) -> Bool) -> Space {
  var total = Space {}
  for keeper, kept in @kept {
    if is_counted(keeper) { total.add(kept.space) }
  }

  total
}
