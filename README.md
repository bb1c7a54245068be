# Comparing sugar boilings

An HTTP service that stretches each sugar batch's sensor history onto a reference batch, to show
which stage ran long and where conditions first departed from normal.
