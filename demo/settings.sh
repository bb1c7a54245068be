# The tokens that demo/refinery.py uses. A real server needs long random ones.
export PAN_TOKENS=pan-1:demo-token-for-pan-1,pan-2:demo-token-for-pan-2
export LAB_TOKENS=lab:demo-token-for-lab
export SUPERVISOR_TOKENS=sue:[REDACTED]
