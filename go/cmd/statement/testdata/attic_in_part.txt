  Area m²  Included  Overlap  Opening  Too low  Reduced  By use  Room
  32.0000   21.7500        -   2.2500   4.0000   4.0000       -  Lounge (living)
  13.5000   10.5000        -        -   1.5000   1.5000       -  West room (bedroom)
   9.3000    6.3000        -        -   1.5000   1.5000       -  East room (not a bedroom: size, window)
   2.0000         -        -        -        -        -  2.0000  Closet (storage)
   4.5000    1.1250        -        -        -        -  3.3750  Balcony (balcony)

Advertisable: 39.6750 m², with 21.6250 m² excluded
Living space: 38.5500 m², storage: 2.0000 m², balconies: 4.5000 m²
Bedrooms: 1
In part: Lounge has 8.0000 m² from 100 to 200 cm high, counted at 50%.
In part: West room has 3.0000 m² from 100 to 200 cm high, counted at 50%.
In part: East room has 3.0000 m² from 100 to 200 cm high, counted at 50%.
In part: Balcony has 4.5000 m² of balcony, counted at 25%.
