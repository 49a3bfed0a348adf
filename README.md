# Muddy Ear Tag Lookup

A UDP server that identifies evacuated animals from partly readable tags and rough descriptions.
