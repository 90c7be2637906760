# Design Token Aliases

An HTTP service on Postgres that resolves named colors and sizes through aliases and layered themes, and shows which components an edit would change or make unreadable.
