# bend
A Stet package that learns a person's preferred setting for each condition from their manual corrections.
