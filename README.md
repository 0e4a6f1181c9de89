# Indexed supply contract prices

A library, with a small command, that prices a delivery under a contract that's tied to indexes.
