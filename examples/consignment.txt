# Two parcels are cleared side by side, while an auditor looks on.
begin ship
begin ship/books
begin ship/toys
begin audit
add ship/books duty 30
add ship/toys duty 12
read audit duty
commit ship/books

# The toys have no X-ray on file, so they're searched by hand.
begin ship/toys/xray optional
write ship/toys/xray toys passed the X-ray
check ship/toys/xray xray:toys clear
commit ship/toys/xray
begin ship/toys/search replaces ship/toys/xray
write ship/toys/search toys searched by hand
commit ship
commit ship/toys/search
commit ship/toys
commit audit
