// Ties the stores in memory to their files.
import ./cluster { Cluster }
import ./primary_file { PrimaryFile }
import ./script { Command }

pub type Engine { pub readonly cluster: Cluster, primary_file: PrimaryFile }

pub fn Engine.open(folder: Path) -> Engine {
  (file, primary) = primary_file.open("{folder}/primary")
  Engine { cluster: Cluster.new(primary), primary_file: file }
}

pub fn Engine.run(edit self, take command: Command) { @cluster.run(command) }

// The transcript reports commits, so it's only handed out once they're durable.
pub fn Engine.save_and_take_transcript(edit self) -> Text {
  @primary_file.save(@cluster.primary)
  @cluster.take_transcript()
}
