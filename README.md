# complex

Complex arithmetic over any numeric type, with polar form, powers, roots and elementary functions
for floats.
