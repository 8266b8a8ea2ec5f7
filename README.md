# A Catalog Apprentices Can Finish

An HTTP service that publishes a trade school's yearly catalog, once it has checked that apprentices admitted under older editions can still finish.
