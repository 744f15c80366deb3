# Messages in Every Language

A localization server. An app sends it batches of message names and values, as lines of JSON over TCP, and gets sentences back.

    stet build
    tmp/main --listen 127.0.0.1:7100
