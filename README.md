# Pipe Organ Action

A simulated pipe organ that consoles play over UDP.
