# Varied video feed

A server that blends ranked lists of videos into one feed, and serves it in stable pages. It speaks
lines of JSON over TCP.
