# Bananas by Bicycle

A game about ripening bananas at a depot outside Kigali, written in Stet. SPEC.md has the brief.
