# Aftershock Station Placement

An HTTP service that sends field crews to the seismometer sites that best surround a cluster of
aftershocks.
