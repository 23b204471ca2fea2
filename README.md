# Never the Same Row

A bell tower where drop-in ringers improvise changes together, over a plain TCP connection.

    stet build
    tmp/main --listen 127.0.0.1:9000
