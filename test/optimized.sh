#!/bin/sh
# The tests usually run the vector code a lane at a time. This runs them on the real instructions.
exec stet test --optimized
