# worktree

Simulates workstations that solve a large structure piece by piece, up a tree. SPEC.md has the
brief, and examples/frame.json is a job.
