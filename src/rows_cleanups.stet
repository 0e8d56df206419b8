// Finding old versions, planning the cleanup that removes some, and carrying it out.
part of rows

// A cleanup that named a version which isn't there could get a reader canceled for nothing.
pub spec fn Rows.has_all_named_by(self, cleanup: Cleanup) -> Bool {
  every lifespan in cleanup.lifespans {
    any key in cleanup.keys {
      @has_version(key, lifespan) and cleanup.removes(key, lifespan)
    }
  }
}

pub fn Rows.old_versions(self, old_since: OldSince) -> List<OldVersion> {
  var found = List<OldVersion>()
  for (key, versions) in @versions.pairs() {
    for version in versions {
      if version.is_old() {
        found.push(OldVersion {
          key,
          lifespan: version.lifespan,
          value_size: version.value.size,
          old_since,
        })
      }
    }
  }

  found
}

// The version that becomes old if this transaction commits a write of the key.
pub fn Rows.replaced_by(self, id: TransactionId, key: Text, old_since: OldSince) -> OldVersion? {
  latest = try (try @versions.get(key)).last()
  if latest.is_old() { return none }
  lifespan = Lifespan { ..latest.lifespan, deleted_by: id }
  OldVersion { key, lifespan, value_size: latest.value.size, old_since }
}

// A version is deleted by a transaction that saw it, so a key's versions are deleted by ascending
// ids. That makes this quick for a busy key, though its answer doesn't rely on it.
fn has_lifespan(versions: [Version], lifespan: Lifespan) -> Bool {
  claim result == any version in versions { version.lifespan == lifespan }

  start = versions.partition_point(version => version.lifespan.ends_before(lifespan))
  versions[start..].any(version => version.lifespan == lifespan)
    or versions[..start].any(version => version.lifespan == lifespan)
}

// Returns the cleanup that removes these versions. If it goes by lifespan, it also removes any
// other version of one of their keys that has one of their lifespans.
pub fn Rows.plan_cleanup(self, unneeded: [OldVersion], form: CleanupForm) -> Cleanup {
  claim @has_all_named_by(result) and result.form() == form
  claim every lifespan in result.lifespans {
    any version in unneeded {
      version.lifespan == lifespan and result.keys.has(version.key)
    }
  }

  claim if result.only is some(listed) {
    every (key, lifespan) in listed {
      any version in unneeded { version.key == key and version.lifespan == lifespan }
    }
  }

  var keys = Set<Text>(), lifespans = Set<Lifespan>(), listed = Set<(Text, Lifespan)>()
  for version in unneeded {
    invariant every lifespan in lifespans {
      any done in unneeded {
        done.lifespan == lifespan
          and keys.has(done.key)
          and @has_version(done.key, lifespan)
          and if form is :by_version { listed.has((done.key, lifespan)) }
      }
    }

    if not (@versions.get(version.key) is some(held) and has_lifespan(held, version.lifespan)) {
      panic("an old version is held until a cleanup removes it")
    }

    keys.add(version.key)
    lifespans.add(version.lifespan)
    if form is :by_version { listed.add((version.key, version.lifespan)) }
  }

  Cleanup { keys: keys.keys(), lifespans, only: if form is :by_version { listed } else { none } }
}

spec fn Rows.is_as_orderly_as(self, before: Rows, snapshot: Snapshot) -> Bool {
  (not before.is_settled_at(snapshot) or @is_settled_at(snapshot))
    and (not before.is_in_order_for(snapshot) or @is_in_order_for(snapshot))
}

// Whether `clean` can take this cleanup. It always can if these rows are the ones it was made for.
pub fn Rows.has_keys_of(self, cleanup: Cleanup) -> Bool {
  cleanup.keys.all(key => @versions.has(key))
}

// Whether these are the earlier rows, less at most the versions that the cleanup removes.
pub spec fn Rows.is_left_by(self, before: Rows, cleanup: Cleanup) -> Bool {
  opaque
  every key: Text {
    every version: Version {
      if @holds(key, version) {
        before.holds(key, version)
      } else {
        not before.holds(key, version)
          or (cleanup.keys.has(key) and cleanup.removes(key, version.lifespan))
      }
    }
  }
}

proof fn Rows.cleaning_adds_nothing(self, before: Rows, cleanup: Cleanup, snapshot: Snapshot) {
  require @is_left_by(before, cleanup)
  claim @adds_nothing_before(before, snapshot)
}

spec fn Rows.holds(self, key: Text, version: Version) -> Bool {
  @versions.get(key) is some(versions) and versions.has(version)
}

pub fn Rows.clean(edit self, cleanup: Cleanup) {
  claim @is_left_by(old self, cleanup)
  claim every snapshot: Snapshot { @adds_nothing_before(old self, snapshot) } by {
    @cleaning_adds_nothing(old self, cleanup, snapshot)
  }

  claim every view: View {
    if not (old self).takes_from(cleanup, view) { @looks_like(old self, view) }
  }

  claim every snapshot: Snapshot { @is_as_orderly_as(old self, snapshot) }

  claim every snapshot: Snapshot {
    if (old self).is_settled_at(snapshot) and cleanup.comes_after(snapshot) {
      @results_from(old self, [])
    }
  }

  for key in cleanup.keys {
    invariant every view: View {
      if not (old self).takes_from(cleanup, view) {
        @looks_like(old self, view) and not @takes_from(cleanup, view)
      }
    }

    invariant every snapshot: Snapshot { @is_as_orderly_as(old self, snapshot) }
    invariant @is_left_by(old self, cleanup)

    @clean_key(key, cleanup)
  }

  prove every snapshot: Snapshot {
    if (old self).is_settled_at(snapshot) and cleanup.comes_after(snapshot) {
      @results_from(old self, [])
    }
  } by {
    prove not (old self).takes_from(cleanup, View { id: 0, snapshot })
    prove @looks_like(old self, View { id: 0, snapshot })
    prove every key: Text {
      if @latest(key) is some(value) { (old self).shows(snapshot, key, value) }
    }

    prove every key: Text {
      if (old self).latest(key) is some(value) { @shows(snapshot, key, value) }
    }
  }
}

fn Rows.clean_key(edit self, key: Text, cleanup: Cleanup) {
  proved require cleanup.keys.has(key)
  claim @is_left_by(old self, cleanup)
  claim every view: View {
    if not (old self).takes_from(cleanup, view) {
      @looks_like(old self, view) and not @takes_from(cleanup, view)
    }
  }

  claim every snapshot: Snapshot { @is_as_orderly_as(old self, snapshot) }

  edit versions = @versions.get(key) else panic("a cleanup names only keys that have versions")
  remove_versions(edit versions, key, cleanup)
  if versions.is_empty() { _ = @versions.remove(key) }
}

fn remove_versions(edit versions: List<Version>, key: Text, cleanup: Cleanup) {
  claim every version: Version {
    versions.has(version)
      == ((old versions).has(version) and not cleanup.removes(key, version.lifespan))
  }

  claim every snapshot: Snapshot {
    not loses_visible(versions, cleanup, key, snapshot)
      and if not loses_visible(old versions, cleanup, key, snapshot) {
        have_same_visible(versions, old versions, snapshot)
      }
  }

  claim every snapshot: Snapshot {
    if are_settled(old versions, snapshot) { are_settled(versions, snapshot) }
  }

  claim every snapshot: Snapshot {
    if are_in_order(old versions, snapshot) { are_in_order(versions, snapshot) }
  }

  versions.retain(version => not cleanup.removes(key, version.lifespan))
}
