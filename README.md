# Seismic gang job queue

A TCP queue that starts a job on many workers at once, or on none.
