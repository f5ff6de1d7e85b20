# Height network adjustment sessions

A survey server that fits new leveling observations into a network of markers, finds the loops that
fail to close, and previews the changes to published heights before they're committed.
