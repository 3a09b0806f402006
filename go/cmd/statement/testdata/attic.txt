  Area m²  Included  Overlap  Opening  Too low  By use  Room
  32.0000   21.7500        -   2.2500   8.0000       -  Lounge (living)
  13.5000   10.5000        -        -   3.0000       -  West room (bedroom)
   9.3000    6.3000        -        -   3.0000       -  East room (not a bedroom: size, window)
   2.0000         -        -        -        -  2.0000  Closet (storage)
   4.5000         -        -        -        -  4.5000  Balcony (balcony)

Advertisable: 38.5500 m², with 22.7500 m² excluded
Living space: 38.5500 m², storage: 2.0000 m², balconies: 4.5000 m²
Bedrooms: 1
