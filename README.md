# Drawbridge Opening Minutes

An HTTP service that meters how long each of a city's drawbridges may stop road traffic.
