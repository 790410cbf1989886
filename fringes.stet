// Turns four phase-shifted photographs of a mirror's fringes into its height map.
