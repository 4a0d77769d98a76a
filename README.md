# Puppet Shot Continuity

An HTTP service that reserves a stop-motion studio's puppets, sets and faces for each shot, and
withholds approval of retakes until they match the recorded continuity.
