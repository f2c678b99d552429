// Helpers that run the real main on a simulated machine, with a made-up /proc.
import server/scenarios
import ./fake_proc { add_process, open }
import ./main
import ./sample_jobs { sample_table }

// The machine has no processes yet, and has the sample table in the file `table`.
pub fn on_machine(scene: fn()) {
  scenarios.run(main.main, autostart: false, files: [("table", sample_table)], () => scene())
}

// Process 500 sorts into a file, which its child 501 reads.
pub fn with_job(consumer: Str, variables: Str, scene: fn()) {
  on_machine(() => {
    add_process(500, 1, "/bin/sort", "LANG=sv_SE.UTF-8 TZ=UTC")
    add_process(501, 500, consumer, variables)
    open(500, 1, "/names", "01")
    open(501, 3, "/names", "00")
    scene()
  })
}
