# Photon Coincidence Counter

A TCP server that stands in for an optics table, so that students can write their measurement scripts while the real one is busy.

    stet build
    tmp/main --listen 127.0.0.1:5025
