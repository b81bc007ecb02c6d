# Shelter place allocation desk

An HTTP service on Postgres that holds shelter places for whole households during evacuation
exercises, within each shelter's beds, floor space and toilets.
