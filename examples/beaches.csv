name,faces,window
Long Strand,270,75
North Cove,325,35
Harbor Wall,190,
