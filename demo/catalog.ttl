@prefix : <https://example.org/> .

:dune a :Book ;
  :title "Dune"@en, "Diuna"@pl ;
  :price 9.99 ;
  :author [ :name "F. Herbert" ] ;
  :parts ( :dune.1 :dune.2 ) .

# The prefix shop: isn't declared, so nothing here counts, not even the title.
:emma :title "Emma" ; shop:price 4.50 .

:ulysses :title "Ulysses" .
