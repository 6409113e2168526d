date,tag,event,new_tag,note
2026-03-13,D1,sold,,
2026-03-13,D2,sold,,
2026-03-13,D3,sold,,
2026-03-13,C5,sold,,mistyped
2026-03-15,A3,died,,found in the gully
2026-03-16,B2,retagged,B9,
