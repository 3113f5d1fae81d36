# Making methane from CO2. The feed is 16% CO2 in hydrogen and argon.

reactor 1: Ni/Al2O3
reactor 2: Ni/CeO2
reactor 3: Ni/SiO2
reactor 4: Ni-Fe/MgO
reactor 5: Ru/TiO2
reactor 6: Ru/Al2O3
reactor 7: Co/ZrO2
reactor 8: Rh/CeO2

# How many mL of a reactor's gas have to go through the shared pipe to flush it.
flush volume: 90

# How far the carbon that comes out may be from what went in, in percent.
carbon tolerance: 3

# What the analyzer reports. Here, each is a percentage of the gas.
readings: CO2 CH4 CO

# A formula can use the readings, flow_in, flow_out and any formula above it.
# These four are required, and you can add others. Conversion and yield are in percent.
carbon_in = flow_in * 0.16
carbon_out = flow_out * (CO2 + CH4 + CO) / 100
conversion = 100 - flow_out * CO2 / carbon_in
yield = flow_out * CH4 / carbon_in

# When you refill or regenerate a reactor, add a charge line with the time, and a name if it has
# changed. Each charge has a half-life of its own, and the pipe has to be flushed again. There can
# be any number, in any order. The first charge needs none, as it begins at its first flow line.
# charge 3: 2027-01-09T14:00:00Z Ni/ZrO2

# How many hours a new charge runs before its samples count. Without this line, it's 0.
# break-in: 1.5

# Pressing e saves every sample to a CSV file in this folder, for a spreadsheet. It replaces any
# file of that name without asking, except rig.log, setup.txt or rejected.txt. Without this line,
# the name is samples.csv. There can be only one such line, and the name can't be empty or have a /.
# export: week 2.csv
