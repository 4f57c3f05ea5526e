# Arbiter
Runs both clocks of an online chess game, as a library for a C++ server.
