# One Plot Out of Step

An HTTP service on Postgres that repairs field trial weights recorded against the wrong plots.
