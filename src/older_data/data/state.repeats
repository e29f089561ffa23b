¦cSpΔι…	χ›άntgχO³]kΑ[/F―j½ 