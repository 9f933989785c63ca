.kept-song { min-width: 0; }
