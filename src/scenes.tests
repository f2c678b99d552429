// Helpers that run the real main on a simulated machine, with a made-up /proc.
import file_details
import io
import system
import server/scenarios
import ./fake_proc { add_process, open, put, stat_line }
import ./main
import ./sample_jobs { sample_table }

// The machine has no processes yet, and has the sample table in the file `table`.
pub fn on_machine(scene: fn()) {
  scenarios.run(main.main, autostart: false, files: [("table", sample_table)], () => scene())
}

// Process 500 sorts into a file, which its child 501 reads.
pub fn with_job(consumer: Str, variables: Str, scene: fn()) {
  on_machine(() => {
    add_process(500, 1, "/bin/sort", "LANG=sv_SE.UTF-8 TZ=UTC")
    add_process(501, 500, consumer, variables)
    open(500, 1, "/names", "01")
    open(501, 3, "/names", "00")
    scene()
  })
}

// Process 500 is a shell, and the file /names was written long ago.
pub fn with_shell(scene: fn()) {
  on_machine(() => {
    add_process(500, 1, "bash")
    io.save("/names", "")
    long_ago = system.FileTime.from_seconds(1)
    file_details.set_times("/names", long_ago, long_ago)
    scene()
  })
}

pub fn finish(pid: Int) { put(pid, "stat", stat_line(pid, "done", 1, state: "Z")) }

// How long a scene waits between two events, which is time enough for a few looks.
pub type FewLooksMs = Int where 150 <= it <= 250
