<val><prop att="product" val="kettle" action="exclude"/></val>
