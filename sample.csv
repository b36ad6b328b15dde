photographer,country,orientation,year,title
Abbott,USA,portrait,1932,Night view
Abbott,USA,landscape,1935,Newsstand
Chambi,Peru,portrait,1925,The giant
Chambi,Peru,landscape,1931,Organist
Fan Ho,Hong Kong,portrait,1954,Approaching shadow
Iturbide,Mexico,portrait,1979,Iguanas
Iturbide,Mexico,landscape,1979,Angel woman
Keita,Mali,portrait,1956,Two women
Keita,Mali,landscape,1959,Odalisque
Miller,Egypt,square,1937,Portrait of space
Modotti,Mexico,portrait,1926,Workers' parade
Moriyama,Japan,landscape,1971,Stray dog
Parks,USA,square,1956,"Store front, Mobile"
Sidibe,Mali,square,1963,Christmas Eve
Sidibe,Mali,square,1962,Look at me
Vyarawalla,India,landscape,1947,Flag at the Red Fort
