# What Keeps It Loaded

An HTTP service that follows the references among a game's assets, and shows how much memory cutting any one of them would really free. It keeps its data in Postgres.
