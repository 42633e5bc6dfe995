# Grants for Volunteer Hours

An HTTP service on Postgres that turns approved volunteer hours into claims on employers' giving
programs, and matches the lump payments that arrive.
