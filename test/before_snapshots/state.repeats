ÿ[#τμΣN”β|a3ΒΰΌ•ω¤}Ή-!q1-.