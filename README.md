# Ethernet availability reports

An HTTP service that turns frame-loss samples into monthly availability reports for Ethernet circuits.
