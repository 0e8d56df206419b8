// Ties the stores in memory to their files.
import error
import ./cluster { Cluster }
import ./primary_file { PrimaryFile }
import ./script { Line }
import ./standby { Standby }
import ./standby_file { StandbyFile }

pub type Engine {
  pub readonly cluster: Cluster,
  primary_file: PrimaryFile,
  standby_file: StandbyFile,
}
  claim @cluster.is_on_time()

pub fn Engine.open(folder: Path, checkpoint_bytes: Size) -> Engine {
  (log_file, primary) = primary_file.open("{folder}/primary", checkpoint_bytes)
  var (rows_file, standby) = standby_file.open("{folder}/standby", checkpoint_bytes)
  if standby.replayed > primary.log.end() {
    fail error.other("the standby is ahead of the primary, whose files must have been replaced")
  }

  if standby.replayed < primary.log.start {
    Log.line(
      "standby: the log that it needs is gone, so its rows are being copied from the primary"
    )
    standby = Standby.new(primary.rows, primary.log.end())
    rows_file.replace_contents(standby)
  }

  cluster = Cluster.new(primary, standby) else fail error.other(
    "the standby's rows aren't the primary's, so their files don't belong together"
  )
  Engine { cluster, primary_file: log_file, standby_file: rows_file }
}

pub fn Engine.run(edit self, take line: Line) {
  match take line {
    :command(command) => @cluster.run(command)
    :kill(store) => {
      // Saving in batches mustn't show, so a kill finds every earlier line already saved.
      @save()
      match store {
        :primary => @cluster.restart_primary(@primary_file.reload())
        :standby => @cluster.restart_standby(@standby_file.reload())
      }
    }
  }
}

pub fn Engine.summarize(edit self) { @cluster.summarize() }

// The transcript reports commits, so it's only handed out once they're durable.
pub fn Engine.save_and_take_transcript(edit self) -> Text {
  claim before Cluster.take_transcript(_) { PrimaryFile.save returned _ }

  @save()
  @cluster.take_transcript()
}

// The primary goes first, so that no crash leaves the standby with rows that the primary has lost.
fn Engine.save(edit self) {
  claim before StandbyFile.save(_, _, _) { PrimaryFile.save returned _ }

  // The primary lets go of a record only once the standby's files hold it.
  claim before Cluster.forget_replayed_log(cluster) {
    any StandbyFile.save(_, _, saved_to) returned _ { saved_to == cluster.standby.replayed }
  }

  @primary_file.save(@cluster.primary)
  changes = @cluster.take_standby_changes()
  @standby_file.save(changes, @cluster.standby.replayed)

  @cluster.forget_replayed_log()
  @primary_file.checkpoint_if_due(@cluster.primary)
  @standby_file.checkpoint_if_due(@cluster.standby)
}
