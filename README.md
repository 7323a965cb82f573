# How Many Rare Birds

An HTTP service on Postgres that finds the fewest birds that explain a season's sightings.
