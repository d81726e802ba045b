# Breathing Fruit Containers

A UDP server that simulates refrigerated containers of cherries, for an exporter's yard software to poll and command.
