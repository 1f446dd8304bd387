# Cemetery Deed Chains

An HTTP service on Postgres that keeps a town clerk's cemetery plots and their deeds.
