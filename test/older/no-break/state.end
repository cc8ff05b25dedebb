
743007991 10845 20 2 4419
