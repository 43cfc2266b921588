.lettering { display: block; height: 1.3em; width: auto; max-width: 100%; stroke: currentColor; stroke-width: 2.9 }
