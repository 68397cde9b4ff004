// Runs the benchmark's load at its full size. The checksum is the one that the package gave before
// it was tuned, when it worked a sector at a time.
import /bench/database

fn main() {
  summary = database.run_load()
  if summary != "100000 moments were lost (checksum 7728188866606389476)" { panic("{summary}") }
  Console.print(summary)
}
