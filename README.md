# Wear telemetry collector
A UDP server that merges the wear counters that storage drives report.

    stet build
    tmp/main --listen 127.0.0.1:9125 --data data
