# Topic advertisement radius node

A peer discovery node that stores advertisements and answers lookups over UDP.

    stet build
    tmp/main --listen 127.0.0.1:9000
