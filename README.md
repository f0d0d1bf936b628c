# Aquarium Sitter Rota

An HTTP service where aquarium owners schedule feeding and dosing for sitters.
