*p > f / #_V
k > ∅ / V_V
+v > f / _#
p f / V_V
V = {a, ā}
