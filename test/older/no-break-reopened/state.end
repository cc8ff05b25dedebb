
2561390082 16597 25 2 4419
