// One year's catalog, whether it's a draft or a published edition.
import json { Json }
import ./terms { Year }

pub data Catalog is Json { year: Year }
